.dossier { padding: 0.9rem 1.1rem; border-radius: 6px; box-shadow: 0 14px 30px #0006 }
h2 { margin: 0; font: 700 1.35rem / 1.2 var(--font-heading) }
.dossier :global([role="tabpanel"]) { margin: 0; padding: 0.6rem 0 0 }
