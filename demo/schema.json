{"tables": [
  {"name": "users", "columns": ["id", "email", "name"], "key": ["id"], "unique": [["email"]]},
  {"name": "orders", "columns": ["id", "user", "item"], "key": ["id"],
   "references": [{"columns": ["user"], "parent": "users"}]}
]}
