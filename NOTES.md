# Notes

## Open questions
- **What does a score sheet look like?** The spec gives no format, so each game is a plain text file
  that follows the paper sheet line by line. README.md describes it.
- **What makes a teammate "best"?** Here it's the best margin per 40 minutes alongside the chosen
  players. Anyone with five minutes of that ranks ahead of anyone with less, so that one lucky
  basket doesn't win.
- **Is a player "on" in a stretch where he's known but a teammate isn't?** Here he isn't. A stretch
  that's set aside is unknown for everyone, so every combination is judged on the same play.

## Rules that must always hold
1. A player's points on, off and unknown add up exactly to my team's total on the sheets. So do the
   points against, and the minutes.
2. Free throws count for the five who were on the court at the foul, whoever came in afterward.
3. The program never guesses. It only puts a player on the court when the sheet shows he was there.
4. A stretch without five identifiable players counts for no combination, and I can see it and why.
5. A combination's numbers come from just the stretches that it opens into: those with everyone I
   chose as on, and nobody I chose as off.
6. The suggested teammate really played with my combination, and nobody did better with it.
7. No game is counted twice, and no sheet or line is skipped because it couldn't be read.
