code,subject,frequency,price_year,introduced,first,last,missing,coverage,drift,noise,title,publisher,definition
CON-V78,construction,quarterly,1985,1978,1975-Q1,2002-Q4,,0.82,0.1,0.5,Building and civil works,Central Statistical Bureau,New work by firms with twenty or more employees.
CON-V00,construction,monthly,2000,2000,2000-01,2010-12,2009-08,0.90,-0.2,0.7,Construction activity survey,Central Statistical Bureau,Adds repair and maintenance.
CON-V08,construction,quarterly,2010,2008,2008-Q1,2018-Q4,,0.96,0.2,0.4,Construction production,Statistics Ardmark,Adds small firms and the self-employed.
CON-V16,construction,monthly,2020,2016,2016-01,2025-12,,1.00,0.0,0.5,Construction output,Statistics Ardmark,Adds property developers and off-site prefabrication.
CON-V01,construction,quarterly,2000,2001,2001-Q1,2011-Q4,,0.58,-1.4,3.6,Builders' workload,Builders' Federation,Work reported by the federation's members.
CON-V09,construction,monthly,2015,2009,2005-01,2019-12,2006-05,1.08,0.7,2.6,Construction turnover from tax returns,Revenue Office,"Deflated turnover, which counts subcontracted work twice."
CON-V12,construction,annual,2010,2012,1975,2019,,0.97,0.1,0.6,Historical accounts: construction,University of Ardmark,A yearly reconstruction from the archives.
CON-C80,construction,quarterly,,1980,1980-Q1,2003-Q4,,0.84,0.1,0.6,Value of building work,Ministry of Works,Payments certified on building contracts.
CON-C04,construction,monthly,,2004,2004-01,2016-12,,0.93,-0.1,0.8,Value of construction work,Statistics Ardmark,"Counts work when it's done, and not when it's paid for."
CON-C14,construction,monthly,,2014,2014-01,2025-12,,1.00,0.0,0.5,Construction turnover,Statistics Ardmark,Adds property developers.
MAN-V75,manufacturing,monthly,1980,1975,1975-01,1996-12,,1.07,0.1,0.5,Factory production,Central Statistical Bureau,"Output of factories, with publishing and repair shops."
MAN-V93,manufacturing,monthly,1995,1993,1993-01,2012-12,2010-02,1.04,-0.1,0.5,Manufacturing production,Central Statistical Bureau,Moves repair shops to services.
MAN-V09,manufacturing,monthly,2015,2009,2009-01,2025-12,,1.00,0.0,0.4,Manufacturing output,Statistics Ardmark,"Moves publishing to services, and adds work done under contract abroad."
MAN-V86,manufacturing,quarterly,1990,1986,1985-Q1,2012-Q4,,0.66,-1.1,3.8,Members' output panel,Confederation of Industry,A fixed panel of large firms that was never refreshed.
MAN-C80,manufacturing,quarterly,,1980,1980-Q1,2010-Q4,,1.05,0.1,0.6,Manufacturers' sales,Central Statistical Bureau,Invoiced sales of firms with ten or more employees.
MAN-C08,manufacturing,monthly,,2008,2008-01,2025-12,,1.00,0.0,0.5,Manufacturing turnover,Statistics Ardmark,"Adds small firms, and leaves out publishing."
RET-V88,retail,quarterly,1990,1988,1988-Q1,2012-Q4,,0.91,-0.2,0.5,Volume of shop sales,Central Statistical Bureau,Sales over the counter.
RET-V10,retail,monthly,2015,2010,2010-01,2025-12,2020-04,1.00,0.0,0.5,Retail sales volume,Statistics Ardmark,Adds online sellers and filling stations.
RET-C85,retail,quarterly,,1985,1985-Q1,2021-Q4,,0.88,-0.2,0.6,Retailers' taxable sales,Revenue Office,"Sales declared for tax, without exempt goods."
RET-C15,retail,monthly,,2015,2015-01,2025-12,2020-04,1.00,0.0,0.5,Retail turnover,Statistics Ardmark,"A survey of all retailers, with exempt goods."
EXP-C75,exports,monthly,,1975,1975-01,2025-12,,0.95,0.0,1.0,Exports cleared by customs,Customs Service,Goods as they cross the border.
EXP-C95,exports,quarterly,,1995,1995-Q1,2025-Q4,,1.00,0.1,0.5,Goods in the balance of payments,Bank of Ardmark,Goods as they change owner.
EXP-V80,exports,quarterly,1990,1980,1980-Q1,2005-Q4,,0.94,0.2,0.9,Volume of exports,Central Statistical Bureau,Customs values deflated by unit values.
EXP-V05,exports,quarterly,2015,2005,2005-Q3,2025-Q4,,1.00,0.0,0.5,Real exports of goods,Statistics Ardmark,Deflated by a survey of export prices.
EXP-V02,exports,annual,2000,2002,1975,2015,,0.97,0.3,1.2,Historical accounts: exports,University of Ardmark,A yearly reconstruction from the archives.
TOU-C82,tourism,quarterly,,1982,1982-Q1,2004-Q4,,0.70,-0.6,1.6,Currency exchanged by visitors,Bank of Ardmark,Notes and traveler's checks bought by banks.
TOU-C02,tourism,monthly,,2002,2002-01,2019-12,2010-04 2010-05,0.92,0.0,2.0,Border survey of spending,Tourist Board,Interviews with visitors as they leave.
TOU-C17,tourism,monthly,,2017,2017-01,2025-12,,1.00,0.5,0.8,Visitors' card payments,Bank of Ardmark,"Payments on foreign cards, with an estimate for cash."
TOU-V95,tourism,quarterly,2000,1995,1995-Q1,2018-Q4,,0.90,-0.2,1.3,Real visitor spending,Tourist Board,Overnight visitors only.
TOU-V16,tourism,quarterly,2020,2016,2016-Q1,2025-Q4,,1.00,0.0,0.7,Inbound tourism consumption,Statistics Ardmark,Adds day trips and cruise passengers.
FAR-V75,farming,annual,1980,1975,1975,2000,,0.86,0.1,0.7,Farm gate volume,Ministry of Agriculture,Produce sold off the farm.
FAR-V97,farming,annual,2000,1997,1997,2018,,0.97,0.0,0.7,Agricultural production,Ministry of Agriculture,Adds fodder that's used on the farm.
FAR-V14,farming,quarterly,2020,2014,2014-Q1,2025-Q4,,1.00,0.0,0.8,Farm output,Statistics Ardmark,Adds contract work for other farms.
FAR-C75,farming,annual,,1975,1975,2025,,0.92,0.0,0.8,Farm receipts,Ministry of Agriculture,"Cash received for produce, without subsidies."
FAR-C05,farming,quarterly,,2005,2005-Q1,2025-Q4,,1.00,0.0,0.8,Value of farm output,Statistics Ardmark,"Output as it's grown, with changes in stocks."
