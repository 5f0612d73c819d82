header { display: flex; flex-wrap: wrap; align-items: center; justify-content: space-between; gap: 0.4rem 1.5rem }
h2:focus { outline: none }
h3 { margin: 0; font-size: 1.1rem }

ol { margin: 0.5rem 0 0; padding: 0; list-style: none }
li { margin: 0; padding: 0.45rem 0; border-top: 1px solid var(--rule) }
.plans li p { margin: 0; font-size: 0.92rem; line-height: 1.3 }
