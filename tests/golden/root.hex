584062313833646534343738363234343332366533646535643461313566303563323130303462393134383664653665666331623030386435303536373763643333
