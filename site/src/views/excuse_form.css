.excuse { display: grid; flex: none; grid-template-columns: minmax(0, 1fr) auto; gap: 6px; width: min(19rem, 45%) }
.reason { display: grid; grid-column: 1 / -1 }
.reason :global(input), .scope { width: 100% }

@media (width < 44rem) {
  .excuse { width: 100% }
}
