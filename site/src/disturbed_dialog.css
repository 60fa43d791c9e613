/* A long list scrolls by itself, so that the forecast and the reason stay in sight. */
.listed { max-height: 35dvh }
.listed .refusal { color: var(--warning) }
