/* It keeps room for all of its lines, so that they move nothing as they come and go. */
.route-check {
  --columns: 3;
  display: flex;
  flex-wrap: wrap;
  align-content: start;
  justify-content: center;
  gap: 0 1.5rem;
  min-height: calc(round(up, var(--pairs) / var(--columns), 1) * 1.25rem);
  margin: 0;
  padding: 0;
  font-size: 0.875rem;
  line-height: 1.25rem;
  list-style: none;
}

.route-check li { margin: 0; }
.misfit { color: var(--wrong); }
.fits { color: var(--right); }

@media (width <= 66rem) { .route-check { --columns: 2; } }
@media (width <= 45rem) { .route-check { --columns: 1; } }
