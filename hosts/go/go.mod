module transferdesk

go 1.24
