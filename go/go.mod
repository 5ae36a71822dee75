module testclock

go 1.25
