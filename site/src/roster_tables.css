.learner { display: inline-flex; align-items: center; gap: 0.6rem }
.standing > small { display: block; margin-block-start: 0.2rem; white-space: normal }
