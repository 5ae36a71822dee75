module testclock

go 1.24
