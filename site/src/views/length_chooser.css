select { width: auto; }
