
768199140 21874 28 2 5733
