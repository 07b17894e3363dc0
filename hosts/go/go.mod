module cropquestion

go 1.24
