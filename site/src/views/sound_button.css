button { flex: none }

@media (forced-colors: none) {
  button { background: none }
}
