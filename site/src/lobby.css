.invite-code { font: 600 1.5rem ui-monospace, monospace; letter-spacing: 0.08em; user-select: all }
