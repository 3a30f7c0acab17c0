.pair { display: grid; gap: 1rem; grid-template-columns: 1fr 1fr }

@media (max-width: 34rem) {
  .wraps { grid-template-columns: 1fr }
}
