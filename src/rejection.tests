// The limit on wrong tokens leaves private addresses alone, so no scene can reach `try_later`.
expect Rejection.all.filter(it => it.closes_connection())
  == [:unknown, :wrong_port, :bad_token, :try_later]
