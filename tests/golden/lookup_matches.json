{"steps":[{"extension":[[10],"+NNXuyddBSAPkX6apOiwfwKBlx4NO0obIT+rerKBRag="]},{"branch":["YhTqQJvJWzc4Bi2iP30m5GXgMz+6e1vBV4uiTa4cutY=",null,null,null,null,null,null,null,null,null,null,"gb/NPMwTvrLuabHd7t80YH0KPPdXyzWt10+Iyrk7PDY=",null,null,null,null]}]}
