# Henhouse Diary

A full-screen diary editor for a backyard hen keeper.
