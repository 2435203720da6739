stet 55

// This file makes Stet skip the folder. Its sources only build in the project that setup.sh makes.
