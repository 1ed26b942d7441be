# Cane Railway in Miniature
A self-running model railway for the terminal. It's being built: so far it shows its drawing.
