<style>
  @page { margin: 0 }
  body { margin: 0 }
  img { display: block; margin: auto; max-width: 100% }
  @media print { img { width: 100vw; height: 99vh; break-inside: avoid } }
</style>
