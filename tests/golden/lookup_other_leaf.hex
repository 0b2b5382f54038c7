82019deac262c245b8410a5820f8d357bb275d05200f917e9aa4e8b07f0281971e0d3b4a1b213fab7ab28145a8c1c28f7058206214ea409bc95b3738062da23f7d26e465e0333fba7b5bc1578ba24dae1cbad6e0e0e0e0e0e0e0e0e0e0582081bfcd3ccc13beb2ee69b1ddeedf34607d0a3cf757cb35add74f88cab93b3c36e0e0e0e0420000
