.margin { margin-bottom: 0.3rem }
