<style>
  body { font: 15px system-ui, sans-serif; color: #101218; background: white; margin: 2em }
  table { border-spacing: 0 2px; font-variant-numeric: tabular-nums; print-color-adjust: exact }
  th, td { padding: 2px 12px; text-align: right }
  th { position: sticky; top: 0; background: white }
  tr > :nth-child(2) { text-align: left; overflow-wrap: anywhere }
</style>
