{"campuses":{"jimma":{"catalog":{"versions":{"a":{"stamp":1772323200,"sent":1799391600,"thesis":{"title":"Thesis a","authors":"","contributors":"","date":"","subjects":"","language":"","links":""}},"b":{"stamp":1772323200,"sent":1799391600,"thesis":{"title":"Thesis b","authors":"","contributors":"","date":"","subjects":"","language":"","links":""}}}},"ledger":{"receipts":[[{"asked":{"start":1767139200,"end":1799366400},"sent":1799391600,"records":2,"ending":"broken","is_named_in_days":false},{"read_at":1799398800,"cap":3,"batch":0,"url":"https://jimma.example.edu.et/oai"}],[{"asked":{"start":1767139200,"end":1799366400},"sent":1799388000,"records":2,"ending":"broken","is_named_in_days":false},{"read_at":1799398800,"cap":3,"batch":0,"url":"https://jimma.example.edu.et/oai"}]],"caps":[3],"timeouts":[],"assumed_sets":[],"drifts":[[{"asked":{"start":1767139200,"end":1799366400},"sent":1799391600,"records":2,"ending":"broken","is_named_in_days":false},0],[{"asked":{"start":1767139200,"end":1799366400},"sent":1799388000,"records":2,"ending":"broken","is_named_in_days":false},0]],"digests":[[{"asked":{"start":1767139200,"end":1799366400},"sent":1799391600,"records":2,"ending":"broken","is_named_in_days":false},"73905805d181a9aae19afaad6a16860acb2e430393d90cdd0b4207653462ed58"],[{"asked":{"start":1767139200,"end":1799366400},"sent":1799388000,"records":2,"ending":"broken","is_named_in_days":false},"73905805d181a9aae19afaad6a16860acb2e430393d90cdd0b4207653462ed58"]],"trailed":[{"asked":{"start":1767139200,"end":1799366400},"sent":1799391600,"records":2,"ending":"broken","is_named_in_days":false},{"asked":{"start":1767139200,"end":1799366400},"sent":1799388000,"records":2,"ending":"broken","is_named_in_days":false}],"pages":[],"faults":[],"overdue":[],"reported":[],"asides":[],"may_hold_later_pages":false}},"gondar":{"catalog":{"versions":{"a":{"stamp":1772323200,"sent":1799388000,"thesis":{"title":"Thesis a","authors":"","contributors":"","date":"","subjects":"","language":"","links":""}},"b":{"stamp":1772323200,"sent":1799388000,"thesis":{"title":"Thesis b","authors":"","contributors":"","date":"","subjects":"","language":"","links":""}},"c":{"stamp":1772323200,"sent":1799388000,"thesis":{"title":"Thesis c","authors":"","contributors":"","date":"","subjects":"","language":"","links":""}}}},"ledger":{"receipts":[[{"asked":{"start":1767139200,"end":1799366400},"sent":1799388000,"records":3,"ending":"partial","is_named_in_days":false},{"read_at":1799398800,"cap":3,"batch":0,"url":"https://gondar.example.edu.et/oai"}]],"caps":[3],"timeouts":[],"assumed_sets":[],"drifts":[[{"asked":{"start":1767139200,"end":1799366400},"sent":1799388000,"records":3,"ending":"partial","is_named_in_days":false},0]],"digests":[[{"asked":{"start":1767139200,"end":1799366400},"sent":1799388000,"records":3,"ending":"partial","is_named_in_days":false},"d1466d04e60329bc481690d13b40c0ee6c07ce4a812a3408a7c08521a81e2801"]],"trailed":[],"pages":[[{"range":{"start":1767139200,"end":1799366400},"granularity":"day","page":1},[[{"sent":1799388000,"file":{"range":{"start":1767139200,"end":1799366400},"granularity":"second","page":1},"offers":"t","identifiers":["a","b","c"]},{"read_at":1799398800,"cap":3,"batch":0,"url":"https://gondar.example.edu.et/oai"}]]]],"faults":[],"overdue":[],"reported":[],"asides":[],"may_hold_later_pages":false}},"hawassa":{"catalog":{"versions":{}},"ledger":{"receipts":[[{"asked":{"start":1767139200,"end":1799366400},"sent":949554000,"records":0,"ending":"broken","is_named_in_days":false},{"read_at":1799398800,"cap":3,"batch":0,"url":"https://hawassa.example.edu.et/oai"}]],"caps":[3],"timeouts":[],"assumed_sets":[],"drifts":[],"digests":[],"trailed":[],"pages":[],"faults":[],"overdue":[],"reported":[],"asides":[{"asked":{"start":1767139200,"end":1799366400},"sent":949554000,"records":0,"ending":"broken","is_named_in_days":false}],"may_hold_later_pages":false}},"mekelle":{"catalog":{"versions":{"a":{"stamp":1799229600,"sent":1799388000,"thesis":{"title":"Thesis a","authors":"","contributors":"","date":"","subjects":"","language":"","links":""}},"b":{"stamp":1799229600,"sent":1799388000,"thesis":{"title":"Thesis b","authors":"","contributors":"","date":"","subjects":"","language":"","links":""}},"c":{"stamp":1799229600,"sent":1799388000,"thesis":{"title":"Thesis c","authors":"","contributors":"","date":"","subjects":"","language":"","links":""}}}},"ledger":{"receipts":[[{"asked":{"start":1799193600,"end":1799236800},"sent":1799388000,"records":1,"ending":"whole","is_named_in_days":false},{"read_at":1799398800,"cap":3,"batch":0,"url":"https://mekelle.example.edu.et/oai"}],[{"asked":{"start":1799193600,"end":1799280000},"sent":1799388000,"records":3,"ending":"partial","is_named_in_days":false},{"read_at":1799398800,"cap":3,"batch":0,"url":"https://mekelle.example.edu.et/oai"}]],"caps":[3],"timeouts":[],"assumed_sets":[],"drifts":[[{"asked":{"start":1799193600,"end":1799236800},"sent":1799388000,"records":1,"ending":"whole","is_named_in_days":false},0],[{"asked":{"start":1799193600,"end":1799280000},"sent":1799388000,"records":3,"ending":"partial","is_named_in_days":false},0]],"digests":[[{"asked":{"start":1799193600,"end":1799236800},"sent":1799388000,"records":1,"ending":"whole","is_named_in_days":false},"8ede6e7b3550d210803d4e143322e0433411da2aa2c944e91f1358bd45f7ff19"],[{"asked":{"start":1799193600,"end":1799280000},"sent":1799388000,"records":3,"ending":"partial","is_named_in_days":false},"1a1fd0c11365fbda0bfb6a2fb305080719c5bdb2c781995e85a6be8ed5413df6"]],"trailed":[],"pages":[[{"range":{"start":1799193600,"end":1799280000},"granularity":"day","page":1},[[{"sent":1799388000,"file":{"range":{"start":1799193600,"end":1799280000},"granularity":"second","page":1},"offers":"t","identifiers":["a","b","c"]},{"read_at":1799398800,"cap":3,"batch":0,"url":"https://mekelle.example.edu.et/oai"}]]]],"faults":[],"overdue":[],"reported":[],"asides":[],"may_hold_later_pages":false}}}}