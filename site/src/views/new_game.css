.opponents, .switches { display: grid; gap: 0.5rem }
svg { flex: none; width: 3.5rem; height: 3.5rem; border-radius: 10px; background: linear-gradient(#d6799a, #ffcf8a) }
footer { align-items: center; justify-content: space-between }
