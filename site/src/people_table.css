.role { margin-inline-end: 1rem }
.sender { display: block }
