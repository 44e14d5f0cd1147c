.billing { display: flex; flex: none; gap: 6px; max-width: min(19rem, 50%) }
select { flex: 1; min-width: 0; text-overflow: ellipsis }
button { flex: none }

@media (width < 44rem) {
  .billing { max-width: none }
}
