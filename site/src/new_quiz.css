.pair { display: grid; grid-template-columns: 1fr 1fr; gap: 1rem; align-items: start }
.class-list { min-height: 8rem; max-height: 14rem }
