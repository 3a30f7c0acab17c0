.from-sheet, .difference, .may-be-out { margin: 0 }
.from-sheet:empty, .difference:empty { display: none }
