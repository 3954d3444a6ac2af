.team-fields { display: grid; grid-template-columns: 1fr 6rem 2.25rem; gap: 0.5rem; align-items: start }
.team-fields + .team-fields { margin-top: -0.5rem }
.team-fields input { width: 100% }
.headings { font-weight: 500 }
