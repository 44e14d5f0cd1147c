.card { --gap: 8px; border-radius: 14px; outline: none; overflow-wrap: anywhere }
h2, p { margin: 0 }

@media print {
  .card { padding: 0; border: 0 }
  button, .card:not(:has(li)) { display: none }
}
