{"steps":[{"extension":[[10],"+NNXuyddBSAPkX6apOiwfwKBlx4NO0obIT+rerKBRag="]}]}
