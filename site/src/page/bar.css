header { display: flex; flex-wrap: wrap; align-items: center; justify-content: space-between; gap: 0.4rem 1rem; padding: 0.45rem 0.9rem; }
.group { display: flex; align-items: center; gap: 0.4rem; }
select { width: auto; font-weight: 600; }
#clock { min-width: 6.6em; font-variant-numeric: tabular-nums; text-align: end; white-space: nowrap; }
