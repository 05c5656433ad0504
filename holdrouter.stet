// Decides where each returned book should go, and which branch should pull a copy.
