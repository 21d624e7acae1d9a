.day { flex: none; width: 6.5rem }
