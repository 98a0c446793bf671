
2825457750 16187 45 2 4918
