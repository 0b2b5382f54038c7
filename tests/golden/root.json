"b183de44786244326e3de5d4a15f05c21004b91486de6efc1b008d505677cd33"
