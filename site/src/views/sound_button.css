button { flex: none; background: none }
