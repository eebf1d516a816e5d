// Claim codes and link tokens. Only their hashes are stored.
import codec
import sha256

pub type SecretHash = distinct Text

pub fn new_secret() -> Text { codec.hex(Random.bytes(16)) }

pub fn hash_secret(secret: Str) -> SecretHash { SecretHash(codec.hex(sha256.sha256(secret))) }
