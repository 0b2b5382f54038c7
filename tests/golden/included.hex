c126e681019d65c245b8410a5820f8d357bb275d05200f917e9aa4e8b07f0281971e0d3b4a1b213fab7ab28145a8c1c28f7058206214ea409bc95b3738062da23f7d26e465e0333fba7b5bc1578ba24dae1cbad6e0e0e0e0e0e0e0e0e0e0582081bfcd3ccc13beb2ee69b1ddeedf34607d0a3cf757cb35add74f88cab93b3c36e0e0e0e0c245b8410c5820782ab9945f2f8f05fe57e0692dc215f78fedc9b941970efaa2c7c7e39c941f61c1c28f70e0582074897d1add1a13c26a0b9335a8fec97d73e39a098912ed035ad0d66b98a960c1e0e0e0e0e0e0e0e0e0e0e0582074897d1add1a13c26a0b9335a8fec97d73e39a098912ed035ad0d66b98a960c1e0e0c11deb5820af5570f5a1810b7af78caf4bc70a660f0df51e42baf91d4de5b2328de0e83dfc
