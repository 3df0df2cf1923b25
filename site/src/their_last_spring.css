.last-chances p { margin-bottom: 0.4rem; font-size: 0.9rem }
.elders { --face-size: 1.7rem; display: flex; flex-wrap: wrap; gap: 0.3rem }
.matched { fill: #e0566a; color: #a3293c }
