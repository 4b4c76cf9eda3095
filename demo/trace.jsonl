{"task": "ui", "type": "start"}
{"task": "shop", "type": "start"}
{"task": "ui", "type": "enter", "scope": "drawing", "site": "view.py:20"}
{"task": "shop", "type": "enter", "scope": "request", "site": "routes.py:5"}
{"task": "ui", "type": "enter", "scope": "first_frame", "site": "view.py:22"}
{"task": "ui", "type": "effect", "effect": "block", "site": "fonts.py:7"}
{"task": "ui", "type": "exit", "scope": "first_frame", "site": "view.py:24"}
{"task": "shop", "type": "effect", "effect": "authorize", "site": "routes.py:6"}
{"task": "shop", "type": "enter", "scope": "transaction", "site": "orders.py:12"}
{"task": "ui", "type": "effect", "effect": "paint", "site": "view.py:25"}
{"task": "ui", "type": "effect", "effect": "block", "site": "icons.py:31"}
{"task": "shop", "type": "spawn", "child": "receipt", "inheritance": "background", "site": "orders.py:15"}
{"task": "ui", "type": "effect", "effect": "block", "site": "icons.py:31"}
{"task": "shop", "type": "exit", "scope": "transaction", "site": "orders.py:16"}
{"task": "receipt", "type": "spawn", "child": "smtp", "inheritance": "await", "site": "receipts.py:9"}
{"task": "smtp", "type": "effect", "effect": "mail", "site": "mail.py:8"}
{"task": "ui", "type": "exit", "scope": "drawing", "site": "view.py:30"}
{"task": "shop", "type": "end"}
