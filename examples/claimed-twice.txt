# Two technicians claim the same spare pair, and a third sorts it out.
technicians ann bob cy
exchange 555-0101 555-0102 555-0103
pairs elm/1 elm/2 elm/3 elm/4
houses mill forge inn
wired 555-0101 elm/1 mill
wired 555-0102 elm/2 forge

# Ann moves the mill off a noisy pair. Bob, who hasn't heard, uses the same spare for the inn.
job ann disconnect 555-0101 elm/1 mill, connect 555-0101 elm/3 mill
job bob connect 555-0103 elm/3 inn
crash bob
sync
show cy

# Cy has to look before using the pair, and finds that Bob got there last.
job cy connect 555-0103 elm/3 inn
observe cy elm/3 from 555-0103 to inn
observe cy elm/1 from nothing to nothing
observe cy 555-0101 from nothing to nothing
observe cy mill from nothing to nothing
job cy connect 555-0101 elm/4 mill
sync
show ann
