{"inclusion":{"steps":[{"extension":[[10],"+NNXuyddBSAPkX6apOiwfwKBlx4NO0obIT+rerKBRag="]},{"branch":["YhTqQJvJWzc4Bi2iP30m5GXgMz+6e1vBV4uiTa4cutY=",null,null,null,null,null,null,null,null,null,null,"gb/NPMwTvrLuabHd7t80YH0KPPdXyzWt10+Iyrk7PDY=",null,null,null,null]},{"extension":[[12],"eCq5lF8vjwX+V+BpLcIV94/tyblBlw76osfH45yUH2E="]},{"branch":[null,"dIl9Gt0aE8JqC5M1qP7JfXPjmgmJEu0DWtDWa5ipYME=",null,null,null,null,null,null,null,null,null,null,null,"dIl9Gt0aE8JqC5M1qP7JfXPjmgmJEu0DWtDWa5ipYME=",null,null]},{"leaf":"r1Vw9aGBC3r3jK9LxwpmDw31HkK6+R1N5bIyjeDoPfw="}]}}
