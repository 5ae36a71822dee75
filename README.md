# testclock

Ages a made-up population of subscribers, and returns the invoices and changes in access that a real
billing system should match. It's written in Stet, for Go tests to call.
