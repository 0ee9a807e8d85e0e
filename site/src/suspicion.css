.suspicion { display: flex; flex-wrap: wrap; justify-content: space-between; gap: 0.25rem; font-size: 0.9rem }
.track { width: 100%; height: 0.8rem; padding: 1px; border: 2px solid; border-radius: 1rem }
.track div { height: 100%; border-radius: 1rem; background: #ee6558; transition: width 1s }
