SCHEDULE 1 - HOSTING

1. In this Schedule:

“Business Day” means every day of the year.

“Outage” means an hour of a Business Day in which the Service is down.

2. The Supplier shall report all Outages within one Business Day.
