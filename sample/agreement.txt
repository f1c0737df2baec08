MANAGED HOSTING AGREEMENT

This Managed Hosting Agreement (the "Agreement") is made on 4 January 2027
between Northwind Services Limited (the "Supplier") and Harbour Foods plc (the
"Customer").

1. Definitions

1.1 In this Agreement:

"Affiliate" means a company that controls, or is controlled by, a party.

"Business Day" means a day on which banks are open in London.

"Charges" means the Monthly Fee, less any Service Credits.

"Monthly Fee" means the sum set out in Schedule 2.

"Service" means the hosting described in Schedule 1.

"Service Credit" means a rebate of five per cent of the Charges.

2. Services

2.1 The Supplier shall provide the Services on every Business Day.

2.2 Failures to meet the Service Levels earn the Customer one Service Credit
each.

3. Payment

3.1 In this clause, "Due Date" means the tenth Business Day of the month.

3.2 Payment of the Charges must reach the Supplier's bank by the Due Date.

4. Termination

4.1 The Supplier may end this Agreement if the Customer:
(a) misses two Due Dates; or
(b) breaks clause 3 (Payment) in any other way.
