81019d61c245b8410a5820f8d357bb275d05200f917e9aa4e8b07f0281971e0d3b4a1b213fab7ab28145a8
