expect rebase("a/x/f", "a", "") == "x/f"
expect rebase("x/f", "", "a") == "a/x/f"
