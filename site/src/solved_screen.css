input { width: min(26rem, 100%) }
.problems { grid-template-columns: repeat(auto-fill, minmax(min(24rem, 100%), 1fr)); margin-top: 1.5rem }
.problems > li { align-content: space-between }
.written, .score, .still-needed { flex-basis: 100%; margin: 0 }
.score { display: flex; align-items: center; gap: 0.375rem; font-size: 0.9375rem; font-weight: 600 }
.still-needed { font-size: 0.9375rem }
