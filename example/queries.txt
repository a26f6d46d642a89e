# Each line has a cost in micro-units, and then a query.
250000 count where age > 40
500000 sum income where region = "north"
400000 count where smoker
250000 count where age > 40
