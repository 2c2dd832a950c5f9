li { margin-block: 0.75rem }
