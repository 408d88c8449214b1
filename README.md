# Team Card Board
A TCP server for teams' task boards. NOTES.md has its rules.
