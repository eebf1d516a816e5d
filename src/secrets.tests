// The claims on codes and links take it that no two secrets have the same hash.
test "a secret's hash is its SHA-256, of all of it" {
  expect Text(hash_secret("abc"))
    == "ba7816bf8f01cfea414140de5dae2223b00361a396177a9cb410ff61f20015ad"

  secret = new_secret()
  for at in 0..=secret.size {
    expect hash_secret("{secret[..at]}x{secret[min(at + 1, secret.size)..]}") != hash_secret(secret)
  }
}

test "a new secret has 128 bits, and none of its digits is fixed" {
  secrets = List.filled_by(100, _ => new_secret())
  expect Set.of(secrets).size == 100 and secrets.all(secret => secret.size == 32)
  for at in 0..32 { expect Set.of(secrets.map(secret => secret[at])).size > 8 }
}
