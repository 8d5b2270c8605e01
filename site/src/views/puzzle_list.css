/* There are three to a row, or fewer if a title wouldn't fit. */
.puzzles { display: grid; grid-template-columns: repeat(auto-fit, minmax(max(6.5rem, 30%), 1fr)); gap: 0.5rem }
