.role { margin-inline-end: 1rem }
