.billing { display: flex; flex: none; flex-wrap: wrap; justify-content: end; gap: 6px; max-width: min(19rem, 45%) }
.scope { flex: auto; min-width: 0; max-width: 100%; text-overflow: ellipsis }

@media (width < 44rem) {
  .billing { max-width: none }
}
