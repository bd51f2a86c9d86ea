# Five on the Floor
Narrows a basketball season by who was playing and who was resting. So far it reads the headings of
score sheets, and lists their teams.
