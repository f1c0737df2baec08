SCHEDULE 2 - PRICES

1. The Monthly Fee is £4,000. Invoices are sent on the first Business Day of
each month.

2. Nothing is payable for a day that has an Outage.
