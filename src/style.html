<style>
  body { font: 12pt/1.4 Georgia, serif; color: #111; max-width: 48em; margin: 2em auto; padding: 0 1em; }
  h1 { border-bottom: 2px solid #003580; color: #003580; }
  h2 { margin: 1.5em 0 0.3em; }
  h2 small, .hint, .note { color: #555; font-weight: normal; }
  .hint, .note { font-size: 10pt; }
  .code { font: bold 12pt monospace; }
  section, li { break-inside: avoid; }
  table { border-collapse: collapse; width: 100%; }
  th, td { border-bottom: 1px solid #ccc; padding: 0.2em 0.5em; text-align: left; }
  td { width: 35%; }
  tbody th { font-weight: normal; }
  ol li { margin: 1.1em 0; }
  .blank { display: inline-block; width: 13em; border-bottom: 1px solid #111; }
  @media print { body { margin: 0; max-width: none; } }
</style>
